// The screen that the player gets after the last letter.
import icons { Icon }
import widgets/menus
import ./comparing
import ./confirming
import ./drawer
import ./findings
import ./friend
import ./naming { WhyNoRoom }
import ./player
import ./poster
import ./report { Report }
import ./rivals { Rival }
import ./sitting
import ./tries { FriendsTry }
import ./wall { PinnedPoster }

pub view Result() {
  // There's never both, since a try and a comparison each end the other.
  live rival: Rival? = friend.rival else comparing.rival

  <div class="outcome">
    if friend.is_reading {
      <h2>"Your turn, friend"</h2>
      <p>"Sit where they sat. Name each letter that the arrow points to, and guess if you must."</p>
    } else {
      if @rival is some(other) {
        match other.kind {
          :friend(friends_try) => <TryOutcome rival={other} friends_try={friends_try}/>
          :reader => <ComparisonOutcome rival={other}/>
        }
      } else {
        <OwnOutcome/>
      }
      <Actions/>
      if friend.finished_try is not none { <WhyNoRoom/> }
    }
  </div>
  <PinnedPoster title={poster.title(player.sitting.name)} rival={@rival}/>
  if not friend.is_reading { <Report rival={@rival}/> }
}

view Actions() {
  <div class="row actions">
    <button class="brass" on.click={friend.begin()}>
      <Icon name={icons.users}/>
      if friend.finished_try is none { "Let a friend try" } else { "Let another friend try" }
    </button>
    if friend.finished_try is not none {
      <button class="outlined" disabled={drawer.is_full} on.click={confirming.keep_friend()}>
        <Icon name={icons.user_plus}/>
        "Keep as a reader"
      </button>
    }
    if not comparing.candidates.is_empty() { <CompareWith/> }
    if comparing.rival is not none {
      <button class="outlined" on.click={comparing.close()}>
        <Icon name={icons.x}/>
        "Close the comparison"
      </button>
    }
    if player.sitting.can_sharpen() {
      <button class="outlined" on.click={confirming.sharpen()}>
        <Icon name={icons.pencil_line}/>
        "Sharpen it with {sitting.extra_length} more letters"
      </button>
    }
    <div class="row end keepsake">
      <input
        aria-label="Your name, for the poster"
        placeholder="Sign it with your name"
        maxlength="20"
        autocomplete="given-name"
        value={player.sitting.name}
        on.input={player.sign(value)}
      />
      <button class="outlined" on.click={await wall.save_picture()}>
        <Icon name={icons.download}/>
        "Save"
      </button>
    </div>
  </div>
}

view CompareWith() {
  <menus.Menu class="outlined">
    view label() {
      "Compare with"
      <Icon name={icons.chevron_down}/>
    }
    for reader in comparing.candidates {
      <menus.MenuItem on.click={confirming.compare(reader.tag())}>
        <span class="name">{drawer.everyone.label(reader)}</span>
      </menus.MenuItem>
    }
  </menus.Menu>
}

view OwnOutcome() {
  <Headline text={findings.headline(player.known)}/>
  <p id="summary">{findings.summary(player.known)}</p>
  <p>
    "Here’s a page printed along that edge. For you, on this screen, each line should give out at "
    "the red pencil."
  </p>
}

view TryOutcome(rival: Rival, friends_try: FriendsTry) {
  <Headline text={findings.try_headline(rival.winners)}/>
  <p id="summary">{findings.score(friends_try)}</p>
  <p>
    "Your edge is in red pencil."
    if rival.has_curve() {
      " Theirs is dashed in green, and is rougher, from fewer letters."
    }
  </p>
}

view ComparisonOutcome(rival: Rival) {
  <Headline text={findings.comparison_headline(rival.winners, drawer.open_label, rival.label)}/>
  <p id="summary">
    "A size goes to whoever’s likely range is wholly past the other’s. That’s only fair if both had "
    "the same screen, zoom and distance."
  </p>
  <p>"{drawer.open_label}’s edge is in red pencil, and {rival.label}’s is dashed in green."</p>
}

// The keys have just gone, so this takes the focus. A stray Space then presses nothing.
view Headline(text: Text) {
  <h2 tabindex="-1" autofocus on.mount={Window.scroll_to("top")}>{text}</h2>
}
