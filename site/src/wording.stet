// What the page says can be done, and why something can't.
import ./dots
import ./hand { Tool }
import ./hanging { Hanging, Refusal }
import ./sketch { Limit, Sketch }
import ./threading

// `color` is the name of the tool's color, if it has one.
pub fn hint(tool: Tool, color: Str, hanging: Hanging) -> Text {
  // It invites a tap on the dots just when one is lit.
  claim if tool is :color(dye) {
    (result == "Tap the {color} dots to call that color there.")
      == dots.of(hanging, dye).any(dot => dot.is_lit)
  }

  match tool {
    :color(dye) if dots.of(hanging, dye).any(dot => dot.is_lit) =>
      "Tap the {color} dots to call that color there."
    :color(dye) if not hanging.has_threaded(dye) =>
      "No {color} cord is threaded. Choose another color."
    :color(dye) if hanging.has_used_up(dye) =>
      "{color[..1].upper_ascii()}{color[1..]} is used up. Choose another color."
    :color(_) => "No {color} dots just now. Choose another color."
    :stone(kind) => "Tap ahead to drop a {kind.name}, or tap one to pick it up."
  }
}

// `color` is the name of the color that was asked for, if any was.
pub fn explain(refusal: Refusal, color: Str) -> Text {
  match refusal {
    :plaited => "That part is plaited already. Try below the loose ends."
    :occupied => "Something is in the way there."
    :not_threaded => "No {color} cord is threaded."
    :used_up => "No {color} cord is long enough to get there."
    :no_band => "No braid can bend that far in time."
    :out_of_reach => "No {color} cord can get there in time. Try farther down, or nearer to one."
    :promised => "That would keep a promised color from its spot."
    :too_close => "The cords couldn't part in time. Try farther down."
    :no_room => "That would leave the cords too little room."
  }
}

pub fn explain_undo(refusal: Refusal) -> Text {
  match refusal {
    :plaited => "Too late to undo that."
    :too_close => "The cords couldn't part in time to put that back."
    :promised => "Undoing that would keep a promised color from its spot."
    :no_room => "Undoing that would leave the cords too little room."
    else => panic("only a tap is refused for that")
  }
}

pub fn explain_limit(limit: Limit, sketch: Sketch) -> Text {
  match limit {
    :band_count =>
      "A hanging has 1 to {threading.most_bands} bands, and this has {sketch.strips.size}."
    :width(b) => "Band {b + 1} needs a whole number of cords, from {threading.narrowest} to {threading.widest}."
    :length(b) =>
      "Band {b + 1} needs a whole number of rows, from {threading.shortest} to {threading.longest}."
    :cord_count =>
      "A hanging has at most {threading.most_cords} cords, and this has {sketch.cord_count()}."
  }
}
