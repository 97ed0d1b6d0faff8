// Also previews and reviews the plan with the most closures, which takes too long for every change.
// Like a script in test/, it runs in an empty folder, with PROGRAM, PORT and URL set.
import ../test/run

fn main() { run.try_largest_plans(reviews_all: true) }
