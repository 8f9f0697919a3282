// Generated lists in which some pieces only repeat what another allows.
import circa { Doubt, Field }
import random
import ../models/day_set { DaySet }
import ./samples { Piece, World, crowded_pieces }

fn Piece.days(self, world: World) -> DaySet { DaySet.of([@clause(world)], world) }

// Pieces from two crowds, so that those with a year meet those without. Many have a month or a day
// in a span of years, which is what lets others fall between a piece and those within it.
fn pool(world: World, edit rng: random.Rng) -> List<Piece> {
  marks: List<(Doubt, Field)?> = [(:uncertain, :whole), (:approximate, :whole), none, none]
  var pieces = [0, 1].flat_map(_ => crowded_pieces(30, u64(rng.below(1_000_000))))
  for edit piece in pieces {
    if rng.below(3) == 0 { piece.month = 3 }
    piece.mark = marks[rng.below(marks.size)]
  }

  rng.shuffle(edit pieces)
  pieces.filter(piece => samples.Sample.of([piece], world) is not none)
}

// Returns a list of so many pieces, and then that list with one more nested piece each time, put in
// at any place. Some are copies, and others lie within a piece that was itself added.
pub fn growing_lists(count: Int, added: Int, world: World, seed: u64) -> List<List<Piece>> {
  var rng = random.new(seed)
  pieces = pool(world, edit rng)
  var list = copy pieces[..count], lists = List<List<Piece>>()
  lists.push(list)
  for _ in 0..added {
    host = list[rng.below(list.size)].days(world)
    within = pieces.filter(piece => host.has_all(piece.days(world)))
    list.insert(rng.below(list.size + 1), within[rng.below(within.size)])
    lists.push(list)
  }

  lists
}
