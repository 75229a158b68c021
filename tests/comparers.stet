// Comparisons for the tests to pass to the package. This isn't a .tests file, since test/large.stet
// is a program and couldn't import one.

pub fn is_less<Id: Ordered>(a: Id, b: Id) -> Bool { a < b }

pub fn is_greater<Id: Ordered>(a: Id, b: Id) -> Bool { a > b }

pub fn is_before_in_any_case(a: Text, b: Text) -> Bool { a.lower_ascii() < b.lower_ascii() }
