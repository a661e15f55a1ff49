import ./grid { Plot }

pub fn at(name: Str) -> Plot { grid.plot_named(name) else panic("there's no such plot") }
