import ./grid { Plot }

pub fn at(label: Str) -> Plot { Plot.parse(label) else panic("there's no such plot") }
