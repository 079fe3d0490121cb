// Where the diary last had a crystal. It's always one place: the one that was written last.
import ./event { Event }
import ./ledger { Label }

pub type Seen = weighed | entered | moved_in | moved_out

// The jar is the one that the crystal hangs in, or else the one that it last left.
pub data Whereabouts { jar: Label, seen: Seen, has_moved: Bool }

// A final crystal has been taken out too, though only a move binds it to stay out.
pub fn Whereabouts.hangs_in(self) -> Label? {
  if @seen is :weighed | :moved_in { @jar } else { none }
}

// Whether a weighing that names this jar finds the crystal still out of the liquid.
pub fn Whereabouts.is_out_of(self, jar: Label) -> Bool { @seen == :moved_out and @jar == jar }

// Whether a move is missing before this event of the crystal's.
pub fn Whereabouts.disagrees_with(self, event: Event) -> Bool {
  match (@seen, event) {
    (:moved_in, :move(it)) => it.from != @jar
    (:moved_out, :move(it)) => it.from is not none
    (:weighed, :move(it)) => @has_moved and it.from is none
    (:moved_in | :moved_out, _) => event.grew_in() is some(jar) and jar != @jar
    else => false
  }
}

// Where an event of a crystal's leaves it. This is none once it's redissolved.
pub fn whereabouts_after(before: Whereabouts?, event: Event) -> Whereabouts? {
  if event is :move(it) {
    return Whereabouts {
      jar: it.to else it.from else panic("a move names a jar"),
      seen: if it.to is none { :moved_out } else { :moved_in },
      has_moved: true,
    }
  }

  jar = try event.grew_in()
  if before?.is_out_of(jar) == true { return before }
  Whereabouts {
    jar,
    seen: if event is :weigh(it) and it.size is not none { :entered } else { :weighed },
    has_moved: before?.has_moved else false,
  }
}
