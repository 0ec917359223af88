// Keeps only those rows of a picture that a later stage has yet to read.

pub type Window<Row: Owned + Copy> {
  pub readonly rows: Deque<Row> = Deque(),
  // The number of rows that have been dropped.
  pub readonly start: Size = 0,
}

pub fn Window.new() -> Window<Row> { Window {} }

// The number of rows that have been added.
pub fn Window.end(self) -> Size { @start + @rows.size }

pub fn Window.at(self, y: Int) -> read Row { @rows[y - @start] }

pub fn Window.append(edit self, take rows: List<Row>) {
  claim identical(@rows.items(), (old @rows).items() + rows)

  for row in take rows { @rows.push_back(row) }
}

// Moves the rows that are above `y` to `spare`.
pub fn Window.drop_above(edit self, y: Int, edit spare: List<Row>) {
  claim @start >= old @start and @start + @rows.size == old @start + old @rows.size
  claim identical(@rows.items(), (old @rows).items()[@start - old @start..])

  while @start < y {
    spare.push(@rows.pop_front() else return)
    @start += 1
  }
}

// Returns rows to overwrite. The spare ones that were dropped last are the likeliest to be cached.
pub fn reuse<Row: Owned + Copy>(edit spare: List<Row>, count: Size, empty: Row) -> List<Row> {
  var rows = spare.split_off(max(spare.size - count, 0))
  rows.grow_to(count, empty)
  rows
}
