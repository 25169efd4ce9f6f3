// What a person is holding, and what a tap does with it.
import random
import ./cloth { Request }
import ./cord { Dye }
import ./hanging { Hanging }
import ./stones { Kind, Stone }
import ./wall

const smallest_pebble = 5.5

pub type Tool = color(Dye) | stone(Kind)

// `hover` is the spot on the wall that a mouse is over. `seed` settles which stone comes next, so
// that it can be shown before it's dropped.
pub type Hand {
  pub tool: Tool = :color(2),
  pub hover: (F64, F64)? = none,
  pub readonly seed: u32 = 0,
}

pub fn Hand.new(seed: u32 = 0) -> Hand { Hand { seed } }

// Swaps a color that isn't threaded for the first that is.
pub fn Hand.keep_to_colors_of(edit self, hanging: Hanging) {
  if @tool is :color(held) and not hanging.has_threaded(held) {
    @tool = :color(hanging.cloth.hung.map(cord => cord.dye).min() else panic("no cord is hung"))
  }
}

pub type Deed = ask(Request) | drop(Stone) | lift(Stone)

// What a tap at this spot would try to do. A tap on a stone picks it up, if stones are being
// placed.
pub fn Hand.deed_at(self, x: F64, y: F64, hanging: Hanging) -> Deed {
  claim match result {
    :ask(request) => @tool == :color(request.dye)
    :drop(stone) => @tool == :stone(stone.kind) and identical((stone.x, stone.y), (x, y))
    :lift(stone) => @tool is :stone(_) and stone.distance_to(x, y) < 1.0
  }

  match @tool {
    :color(dye) => :ask(Request { dye, row: max(wall.row_at(y), 0), x })
    :stone(kind) => {
      if hanging.draft.first_stone_where(stone => stone.distance_to(x, y) < 1.0) is some(stone) {
        return :lift(stone)
      }

      var rng = random.new(@seed)
      :drop(shrunk_to_fit(Stone.random(edit rng, kind, x, y), hanging))
    }
  }
}

// In a tight spot, a smaller pebble is chosen.
fn shrunk_to_fit(stone: Stone, hanging: Hanging) -> Stone {
  var smaller = stone
  while smaller.radius - 0.5 >= smallest_pebble {
    hanging.check_spot(smaller) catch _ {
      smaller.radius -= 0.5
      continue
    }

    break
  }

  smaller
}

// Does the deed, or fails with a Refusal.
pub fn Hand.perform(edit self, deed: Deed, edit hanging: Hanging) {
  match deed {
    :ask(request) => hanging.ask(request)
    :lift(stone) => hanging.lift(stone)
    :drop(stone) => {
      hanging.drop(stone)
      @seed = @seed +% 1
    }
  }
}

// The middle of what the deed touches, and its radius.
pub fn Deed.circle(self) -> (F64, F64, F64) {
  match self {
    :ask(request) => (request.x, wall.y_of(request.row), 4.0)
    :drop(stone) | :lift(stone) => (stone.x, stone.y, stone.radius)
  }
}
