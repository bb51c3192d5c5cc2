// Hearts, which are the game's only score.
import icons { Icon }
import ../words/names { signed }

pub view Hearts(count: Int) {
  <span class="hearts" class.liked={count > 0} class.disliked={count < 0}>
    {signed(count)}
    <Icon
      name={if count < 0 { icons.heart_crack } else { icons.heart }}
      role="img"
      aria-label="hearts"
    />
  </span>
}
