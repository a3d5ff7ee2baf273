// One frame of the film. Choosing it offers the lengths that it can have.
import icons { Icon }
import widgets/floating
import widgets/menus
import ../player
import ../rules/chord { Chord }
import ../rules/timing { Length }
import ./strip_use

pub view Frame(
  step: Int,
  sung: Chord,
  length: Length,
  can_pass: Bool,
  is_home: Bool,
  is_return: Bool,
  is_lit: Bool,
) {
  heard = if is_return { ", heard before" } else { "" }

  // Tab stops only at the lit frame, and the arrows go on from there.
  <menus.Menu
    id="frame-{step}"
    class="plain frame {length.name}"
    aria-label="Frame {step + 1}, {sung.name()}, {length.label}{heard}"
    aria-current={if is_lit { "true" } else { "false" }}
    tabindex={if is_lit { 0 } else { -1 }}
    popup_label="Length of frame {step + 1}"
    placement={floating.Placement { side: :top }}
  >
    view label() {
      <span class="still">
        if is_home { <Icon name={icons.house}/> }
        {sung.symbol()}
        if is_return {
          <span class="return-mark"><Icon name={icons.repeat}/></span>
        }
      </span>
      <span class="length">{length.label}</span>
    }
    <strip_use.OpenMenu/>
    for choice in Length.all {
      <menus.RadioItem
        checked={choice == length}
        disabled={choice == :passing and not can_pass}
        on.click={player.set_length(step, choice)}
      >
        {choice.label}
      </menus.RadioItem>
    }
  </menus.Menu>
}
