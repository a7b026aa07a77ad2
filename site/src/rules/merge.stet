// Another tab may change a record while its form is open. So a form saves only what was changed in
// it, from `opened` to `entered`, and takes the rest from the `latest` record.

pub fn merge_entry<T: Equal + Copy>(opened: T, entered: T, latest: T) -> T {
  if entered == opened { latest } else { entered }
}

// Each mark is an entry of its own.
pub fn merge_marks<T: Equal + Copy>(all: [T], opened: [T], entered: [T], latest: [T]) -> List<T> {
  all.filter(mark => merge_entry(opened.has(mark), entered.has(mark), latest.has(mark)))
}
