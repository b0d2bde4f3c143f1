
2314422667 3547 5 3 2511
