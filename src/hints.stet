// The reply to `hint`. It only reads what the position already knows, and never searches.
import ./commands { Count }
import ./game { Game }
import ./morning { Action }
import ./position { Landing, has_count, is_no_better }
import ./progress { move_count_text }

// A hint only points to an earlier way if it's at least this many moves shorter.
const min_saving = 10

pub fn hint(game: Game, count: Count) -> Text {
  if game.now.morning.is_finished() { return "There's nothing left to do but the washing up." }
  match game.now.outlook {
    :way(way) => way_text(way, count) + shortcut_text(game)
    :lost => "There's no way on from here.\n{undo_advice(game)}"
    :unknown => "I can't tell whether there's a way on from here.\n{undo_advice(game)}"
  }
}

fn way_text(way: [Action], count: Count) -> Text {
  shown = way.first_items(count).map(commands.spell).join("\nThen: ")
  "Try: {shown}\nI know a way to finish from here in {move_count_text(way.size)}."
}

fn undo_advice(game: Game) -> Text {
  count = game.now.moves_since_way
  :way(way) = game.past[game.past.size - count].outlook else panic("a way was known there")
  "Try: undo {count}, and then {commands.spell(way[0])}"
}

fn shortcut_text(game: Game) -> Text {
  Landing { undos, count } = shortcut(game) else return ""
  "\nShorter: undo {undos}, and I know a way from there in {move_count_text(count)}."
}

// Returns none unless a way is known here, and undo can reach one that's much shorter.
fn shortcut(game: Game) -> Landing? {
  // This doesn't read `min_saving`, so that a slip in one is caught by the other.
  claim (result is not none)
    == (game.now.outlook is :way(here) and any earlier in game.past {
      earlier.outlook is :way(there) and there.size <= here.size - 10
    })

  // The undo is allowed, it gives the count that's promised, and no other undo does better.
  claim if result is some(offer) {
    landing = game.past.size - offer.undos
    0 <= landing < game.past.size
      and has_count(game.past[landing], offer.count)
      and every made, earlier in game.past { is_no_better(earlier, offer.count, made > landing) }
  }

  :way(way) = game.now.outlook else return none
  best = game.now.best_landing
  if way.size - best.count >= min_saving { best } else { none }
}
