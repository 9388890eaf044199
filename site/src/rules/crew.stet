// The two crews. Each has a lane of the river, which goes by the name of the crew that rows out in
// it.

pub table Crew | title: Str    | key: Str {
  naga         | "Black Naga"  | "A"
  hamsa        | "White Hamsa" | "L"
}

pub table Crew.rival(self) -> Crew {
  :naga  => :hamsa
  :hamsa => :naga
}

// One value for each crew.
pub data Both<T> { naga: T, hamsa: T }

pub fn Both.of(self, crew: Crew) -> edit T {
  match crew {
    :naga => @naga
    :hamsa => @hamsa
  }
}
