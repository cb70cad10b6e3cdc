// The options that make a puzzle again, as a sheet's footnote and a booklet's list give them.
import ./tailor { Order }

pub fn spell(order: Order) -> Text {
  "--seed {order.seed} --size {order.side} --pieces {order.piece_count}"
    + " --hole {yes_or_no(order.has_hole)} --stripes {yes_or_no(order.is_striped)}"
}

fn yes_or_no(is_so: Bool) -> Str {
  if is_so { "yes" } else { "no" }
}
