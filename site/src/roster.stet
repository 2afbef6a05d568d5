// The drawer when it's pulled out, with a row for each reader.
import icons { Icon }
import widgets/dialog
import ./confirming
import ./drawer
import ./findings
import ./naming { WhyNoRoom }
import ./readers { Reader }
import ./unsaved_notice { UnsavedNotice }

pub view Roster() {
  <dialog.Sheet side={:right} class="roster light" aria-label="Readers" on.close={drawer.push_in()}>
    <header>
      <h2>"Readers"</h2>
      <button class="ghost small" on.click={drawer.push_in()}>"Close"</button>
    </header>
    <UnsavedNotice/>
    <ul tabindex="-1">
      for reader in drawer.everyone.all { <Row reader={reader}/> }
    </ul>
    <WhyNoRoom/>
    <button class="primary" disabled={drawer.is_full} on.click={confirming.add_reader()}>
      <Icon name={icons.user_plus}/>
      "New reader"
    </button>
  </dialog.Sheet>
}

view Row(reader: Reader) {
  live label = drawer.everyone.label(reader)
  live is_open = drawer.is_open(reader.tag())

  <li class.current={@is_open}>
    <span class="place">{reader.number}</span>
    <div class="who">
      <strong>{@label}</strong>
      <span>{findings.standing(reader.sitting)}</span>
    </div>
    <button
      class="small"
      aria-label="{if @is_open { "Back to" } else { "Open" }} {@label}"
      aria-current={@is_open}
      on.click={confirming.open_reader(reader.tag())}
    >
      if @is_open { "Back" } else { "Open" }
    </button>
    <button class="small" aria-label="Remove {@label}" on.click={confirming.remove_reader(reader)}>
      "Remove"
    </button>
  </li>
}
