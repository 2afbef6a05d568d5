// The screen that the player gets after the last letter.
import icons { Icon }
import widgets/menus
import ./challenge { Challenge }
import ./comparing
import ./confirming
import ./drawer
import ./findings
import ./friend
import ./judging
import ./matchup { Matchup }
import ./naming { WhyNoRoom }
import ./player
import ./poster
import ./report { Report }
import ./sitting
import ./wall { PinnedPoster }

pub view Result() {
  <div class="outcome">
    if friend.is_reading {
      <h2>"Your turn, friend"</h2>
      <p>"Sit where they sat. Name each letter that the arrow points to, and guess if you must."</p>
    } else {
      if friend.finished_turn is some(turn) {
        <Comparison turn={turn}/>
      } else if comparing.pairing is some(pair) {
        <TwoReaders pair={pair}/>
      } else {
        <OwnOutcome/>
      }
      <Actions/>
      if friend.finished_turn is not none { <WhyNoRoom/> }
    }
  </div>
  <PinnedPoster title={poster.title(player.progress.name)}/>
  if not friend.is_reading { <Report/> }
}

view Actions() {
  <div class="row actions">
    <button class="brass" on.click={friend.begin()}>
      <Icon name={icons.users}/>
      if friend.finished_turn is none { "Let a friend try" } else { "Let another friend try" }
    </button>
    if friend.finished_turn is not none {
      <button class="outlined" disabled={drawer.is_full} on.click={confirming.keep_friend()}>
        <Icon name={icons.user_plus}/>
        "Keep as a reader"
      </button>
    }
    if not comparing.candidates.is_empty() { <CompareWith/> }
    if comparing.pairing is not none {
      <button class="outlined" on.click={comparing.close()}>
        <Icon name={icons.x}/>
        "Close the comparison"
      </button>
    }
    if player.progress.can_extend() {
      <button class="outlined" on.click={confirming.sharpen()}>
        <Icon name={icons.pencil_line}/>
        "Sharpen it with {sitting.extra_length} more letters"
      </button>
    }
    <div class="row end keepsake">
      <input
        aria-label="Your name, for the poster"
        placeholder="Sign it with your name"
        maxlength="20"
        autocomplete="given-name"
        value={player.progress.name}
        on.input={player.sign(value)}
      />
      <button class="outlined" on.click={await wall.save_picture()}>
        <Icon name={icons.download}/>
        "Save"
      </button>
    </div>
  </div>
}

view CompareWith() {
  <menus.Menu class="outlined">
    view label() {
      "Compare with"
      <Icon name={icons.chevron_down}/>
    }
    for reader in comparing.candidates {
      <menus.MenuItem on.click={confirming.compare(reader.tag())}>
        <span class="name">{drawer.everyone.label(reader)}</span>
      </menus.MenuItem>
    }
  </menus.Menu>
}

view OwnOutcome() {
  <Headline text={findings.headline(player.known)}/>
  <p id="summary">{findings.summary(player.known)}</p>
  <p>
    "Here’s a page printed along that edge. For you, on this screen, each line should give out at "
    "the red pencil."
  </p>
}

view Comparison(turn: Challenge) {
  <Headline text={findings.try_headline(judging.against_friend(player.known, turn.answers()))}/>
  <p id="summary">{findings.score(turn)}</p>
  <p>
    "Your edge is in red pencil."
    if turn.has_curve() {
      " Theirs is dashed in green, and is rougher, from fewer letters."
    }
  </p>
}

view TwoReaders(pair: Matchup) {
  <Headline text={findings.comparison_headline(pair.winners(), pair.open.label, pair.other.label)}/>
  <p id="summary">
    "A size goes to whoever’s likely range is wholly past the other’s. That’s only fair if both had "
    "the same screen, zoom and distance."
  </p>
  <p>"{pair.open.label}’s edge is in red pencil, and {pair.other.label}’s is dashed in green."</p>
}

// The keys have just gone, so this takes the focus. A stray Space then presses nothing.
view Headline(text: Text) {
  <h2 tabindex="-1" autofocus on.mount={Window.scroll_to("top")}>{text}</h2>
}
