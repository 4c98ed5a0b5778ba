// How much an opened log can have.

pub const most_runs = 5000

// A file's own names can be any text, so these stand for them in addresses and styles, and a log
// can have just as many as there are here. Each method also needs an ink in style.css, and each
// setting a field of `Levels` in views/ledger.stet. Tests fail unless both agree with these.
pub const method_names: List<Literal> = ["m1", "m2", "m3", "m4", "m5", "m6"]
pub const setting_names: List<Literal> = ["s1", "s2", "s3", "s4", "s5", "s6", "s7", "s8"]

pub const most_methods = method_names.size
pub const most_settings = setting_names.size
