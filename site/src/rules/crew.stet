// The two crews. Each has a lane of the river, which goes by the name of the crew that rows out in
// it.

pub table Crew | title: Str    | short: Str | key: Str {
  naga         | "Black Naga"  | "Naga"     | "A"
  hamsa        | "White Hamsa" | "Hamsa"    | "L"
}

pub table Crew.rival(self) -> Crew {
  :naga  => :hamsa
  :hamsa => :naga
}

// One value for each crew.
pub data Both<T> { naga: T, hamsa: T }

pub fn Both.of(self, crew: Crew) -> edit T {
  match crew {
    :naga => @naga
    :hamsa => @hamsa
  }
}

// The race and its claims both pick boats in this way, so a slip here would fool them alike.
pub proof fn each_crew_has_its_own(both: Both<Int>) {
  claim both.of(:naga) == both.naga and both.of(:hamsa) == both.hamsa
  claim every crew: Crew { crew.rival() != crew }
}
