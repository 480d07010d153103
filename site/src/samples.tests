// Links that several files of tests open. A key is a link with no name, as its bridge is saved.
pub const plank_key = "plan=6-r1-6&frames=1"
pub const plank = "{plank_key}&name=Plank"

// Thin Ankles by another name. Its par is 6, and 5 once pier B weighs 6.
pub const ford_key = "plan=12-r1-2-r1-8-r1-2&frames=1&stones=4"
pub const ford = "{ford_key}&name=Ford"
pub const tuned_ford_key = "plan=12-r1-6-r1-8-r1-2&frames=1&stones=4"
pub const tuned_ford = "{tuned_ford_key}&name=Ford"
pub const replaces_ford = "Play replaces Ford in your bridges. Rename it to keep both."

// The Toll House by another name.
pub const toll_key = "plan=30-f1-40-f3-48-f1-42_c1-12-r1-12-r1-8-r1-14&frames=2&stones=2,8"
pub const toll = "{toll_key}&name=Toll"
