// Estimates how much time one more arm would save at each station.

// How many arms a station has now. With 0, it can't take one.
pub type Arms = Int where 0 <= it <= 99
