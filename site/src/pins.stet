// Links along the edge of a strip, each at its page. Those that are too close are stacked.
import ../../share/book { PageNumber }
import ./strip { percent }

// As in pins.css.
const columns = 200

pub view Pins(is_above: Bool, children: view()) {
  <div class="pins" class.above={is_above}><div class="rows">children()</div></div>
}

pub view Pin(page: PageNumber, length: PageNumber, label: Str, children: view(), ...a) {
  live left = percent(page, length)

  <div class="place" style.--column={page * columns / length + 1}>
    <span class="stem" style.left="{@left}%"></span>
    <a class="pin" aria-label={label} data-tip={label} style.left="{@left}%" ...>children()</a>
  </div>
}
