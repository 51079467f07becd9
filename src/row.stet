// The form that records and descriptions have inside the collection, where each attribute is a
// column. The required columns come first, and then the optional ones from the most preferred.

// A record's value in each column.
pub type Row = List<Text?>

// For each column, whether a description shows it.
pub type Mask = List<Bool>
