// The switch that gives the open reader just four letters to pick from.
import ./player

pub view FourLettersSwitch(on.turn) {
  <label>
    <input
      type="checkbox"
      role="switch"
      checked={player.choices == :four}
      on.change={
        player.offer(if checked { :four } else { :ten })
        on.turn()
      }
    />
    "Four letters only"
  </label>
}
