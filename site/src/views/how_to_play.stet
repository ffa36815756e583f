// The dialog that explains the game, and lists its keys.
import icons { Icon }
import widgets/dialog
import widgets/shortcuts
import ../keys

pub view HowToPlay(on.close) {
  <dialog.Dialog class="paper light" aria-label="How to play" on.close={on.close()}>
    <header>
      <h2>"How to play"</h2>
      <button class="icon ghost" aria-label="Close" on.click={on.close()}>
        <Icon name={icons.x}/>
      </button>
    </header>
    <p>
      "The attendant has lost the berth list. Each row of the grid is a bunk, and each column is a leg, the stretch between two stations. Draw a bar for every passenger."
    </p>
    <h3>"The rules"</h3>
    <ul>
      <li>"Each passenger kept one bunk for one unbroken run of legs."</li>
      <li>
        "No bunk held two people at once, though it could change hands at a station, or stand empty."
      </li>
      <li>
        "Every remark is true, and together they settle all the bars. You never have to guess."
      </li>
    </ul>
    <h3>"Drawing"</h3>
    <ul>
      <li>"Pick a passenger and drag along a row, or tap their first leg and then their last."</li>
      <li>"Drag a bar’s end to resize it, or its middle to move it."</li>
      <li>
        "The pencil marks where someone might have been. Go over marks again to rub them out."
      </li>
      <li>
        "A remark gets a tick or a cross once you’ve drawn the people in it, or everyone if it counts people. A cross may come sooner, but not always."
      </li>
    </ul>
    <h3>"Notes"</h3>
    <ul>
      <li>
        "The picked passenger’s notes list their bunks, where they could board and where they could leave. Press a choice to strike it out, and again to restore it."
      </li>
      <li>
        "Press “only” to keep just that choice in its list. Press a compartment’s number, or a height, to strike out all its bunks."
      </li>
      <li>
        "Nothing is struck out for you, and notes never cost a star. They’re put away while their passenger has a bar. Erase once to get them back, and again to blank them."
      </li>
      <li>"“Show notes”, on the picked passenger’s card, scrolls to their notes."</li>
      <li>
        "“Draw from notes” draws everyone whose notes allow just one stay, unless another bar is in the way. It takes your notes as they are, right or wrong, and costs no star."
      </li>
    </ul>
    <h3>"If you’re stuck"</h3>
    <ul>
      <li>
        "Nudge reads your bars and notes, and gives you one step: a slip to put right, something to note, or a bar that your notes have settled."
      </li>
      <li>"Hint gives you every step to the next bar, and reads no notes."</li>
      <li>"Either one costs the crossing’s star."</li>
    </ul>
    <h3>"Keys"</h3>
    <p>
      "In the grid, the arrow keys move and Enter taps. In the notes, Tab moves and Enter presses."
    </p>
    <shortcuts.Sheet commands={keys.commands}/>
  </dialog.Dialog>
}
