// A machine's builds. It starts on the first, and each fix that its team logs adds the next.

pub const most_builds = 100

pub data Build { key number: Int, name: Text }

pub const as_entered = Build { number: 1, name: "As entered" }

pub fn Build.label(self) -> Text { "Build {@number}: {@name}" }
