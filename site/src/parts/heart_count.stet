// Hearts, which are the game's only score.
import icons { Icon }
import ../words/names { signed }

// A screen reader ignores an Icon, even one with a label, so the whole figure has the label.
pub view Hearts(count: Int) {
  <span
    class="hearts"
    class.liked={count > 0}
    class.disliked={count < 0}
    role="img"
    aria-label="{signed(count)} {if count.abs() == 1 { "heart" } else { "hearts" }}"
  >
    <span aria-hidden="true">{signed(count)}</span>
    <Icon name={if count < 0 { icons.heart_crack } else { icons.heart }}/>
  </span>
}
