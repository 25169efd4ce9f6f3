// What the page says when something can't be done.
import ./hanging { Refusal }

// `color` is the name of the color that was asked for, if any was.
pub fn explain(refusal: Refusal, color: Str) -> Text {
  match refusal {
    :plaited => "That part is plaited already. Try below the loose ends."
    :occupied => "Something is in the way there."
    :used_up => "No {color} cord is long enough to get there."
    :no_band => "No braid can bend that far in time."
    :out_of_reach => "No {color} cord can get there in time. Try farther down, or nearer to one."
    :promised => "That would keep a promised color from its spot."
    :too_close => "The cords couldn't part in time. Try farther down."
    :no_room => "That would leave the cords too little room."
  }
}
