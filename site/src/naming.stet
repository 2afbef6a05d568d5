// Asks for a new reader's name.
import widgets/dialog
import ./drawer

var title: Text? = none
var reply: Text? = none

// Gives none if they think better of it.
pub fn ask(heading: Str) -> Text? {
  @title = heading
  @reply = none
  await until @title is none
  @reply
}

pub fn is_asking() -> Bool { @title is not none }

fn close(name: Text?) {
  @reply = name
  @title = none
}

pub view NameDialog() {
  if @title is some(heading) { <NameForm heading={heading}/> }
}

view NameForm(heading: Text) {
  var name = ""

  <dialog.AlertDialog aria-label={heading} on.close={close(none)}>
    <form on.submit={close(@name)}>
      <h2>{heading}</h2>
      <label>
        "Name"
        <input autofocus maxlength="20" autocomplete="off" value={edit @name}/>
      </label>
      // Another tab may take the last place meanwhile.
      <WhyNoRoom/>
      <footer>
        <button type="button" on.click={close(none)}>"Cancel"</button>
        <button class="primary" disabled={drawer.is_full}>"Add reader"</button>
      </footer>
    </form>
  </dialog.AlertDialog>
}

pub view WhyNoRoom() {
  if drawer.is_full {
    <p>"The drawer is full, with eight readers. Remove one to add another."</p>
  }
}
