import widgets/dialog

pub view Help(on.close) {
  <dialog.Dialog class="help" aria-label="How to play" on.close={on.close()}>
    <h2>"How to play"</h2>
    <p>
      "Reword the memo until the first letters of its lines spell the secret, with no line to spare."
    </p>
    <ol>
      <li>"Choose a place on the blue screen, or an underlined word on the paper."</li>
      <li>
        "Type one of the phrases that the book lists for it, or click one. A " <b>"+"</b>
        " is a place for an optional phrase."
      </li>
      <li>
        "Watch the lines. Each takes as many whole words as fit, and the dots show the room that's left. "
        "A longer phrase pushes words down, and a shorter one pulls them up."
      </li>
      <li>"Work down the page. Pink shows where to look for the letter you need next."</li>
      <li>"From Wednesday, one memo goes to two machines, and each must spell its own secret."</li>
    </ol>
    <p>
      "You earn a star for delivering, one for using no hints, and one for par, which is the fewest "
      "changed places that can do it. Trying things out is free."
    </p>
    <h3>"The proofreader"</h3>
    <p>
      "A line can have the right letter and still leave you no way to finish. The proofreader warns "
      "you. It's free, and isn't a hint."
    </p>
    <ul>
      <li>
        <b>"Dead ends."</b>
        " A green circle is safe: you can finish without changing that line's first phrase, or "
        "anything before it. An amber diamond is a dead end: that phrase or an earlier one has to "
        "change. A pink place can really begin the line you need, once the words before it are right."
      </li>
      <li>
        <b>"Par."</b>
        " The same, but green and pink show only ways to finish at par. It works once you've delivered the memo."
      </li>
      <li>
        <b>"Off."</b>
        " Every right letter is green. Pink marks any nearby place with the letter, and may lead nowhere."
      </li>
    </ul>
    <p class="muted">
      "In the empty field, " <kbd>"←"</kbd> " " <kbd>"→"</kbd> " move between places, "
      <kbd>"↑"</kbd> " "
      <kbd>"↓"</kbd>
      " try phrases, and "
      <kbd>"Enter"</kbd>
      " takes one or sends a finished memo."
    </p>
    <footer><button class="primary" autofocus on.click={on.close()}>"Back to work"</button></footer>
  </dialog.Dialog>
}
