import widgets/dialog

pub view Help(on.close) {
  <dialog.Dialog class="help" aria-label="How the worksheet works" on.close={on.close()}>
    <h2 tabindex="-1" autofocus>"How the worksheet works"</h2>
    <ol>
      <li>
        <strong>"Enter your looms"</strong>
        " under Looms and allowances. The ones here to begin with are only examples."
      </li>
      <li>
        <strong>"Type each style in a row."</strong>
        " Its borders and hems are under Borders, and its shrinkage and weight losses under Losses. "
        "You can paste a block from a spreadsheet over rows that are there."
      </li>
      <li>
        <strong>"Leave one cell open."</strong>
        " Clear any size, terry yarn, setting or loss with Delete, and the page finds the value "
        "that comes nearest to the weight. A size needs the weight in g or lb/doz, since gsm can't "
        "set one. Clear the weight to see what the settings give. If you open another cell in a "
        "refused row, an open size, border, hem, shrinkage or loss goes back to what it was."
      </li>
      <li>
        <strong>"Lock what's agreed,"</strong>
        " with Lock or F4. Typing, pasting, solving and the suggestions all leave a locked "
        "cell alone."
      </li>
    </ol>
    <h3>"How a towel is weighed"</h3>
    <p>
      "The hems are added to the finished size, and that's grown by the washing shrinkage and the "
      "loom's draw-in. Ends and picks are then rounded up to whole threads. It's three-pick terry, "
      "with a pile end for each ground end except in the side hems, and each loop takes twice its "
      "height in yarn. Hems and plain borders have the same weft and picks as the terry. The yarns "
      "are added up, and the washing and hemming losses come off."
    </p>
    <p>"Weave and wash a sample before a bulk run, and correct the losses from what it weighs."</p>
    <h3>"Dobby borders"</h3>
    <p>
      "A dobby border has its own weft, beaten closer than the terry. Under Borders, type its yarn "
      "in Border weft, its picks per cm in Border picks, or both. A cell that reads \"same\" follows "
      "the terry, and clearing it brings that back. They're the buyer's design, so the page never "
      "solves for them."
    </p>
    <p>
      "Each border is rounded up to whole picks, and its yarn is weighed and ordered apart, as "
      "Border weft. Its picks must lie between the loom's Min picks and its Most border picks, and "
      "its yarn within the loom's counts. The loom card shows what's woven along one towel."
    </p>
    <h3>"Yarn in stock"</h3>
    <p>
      "Under Yarn order, type the kilograms that the mill has of each yarn in In stock, up to "
      "1,000,000 and with one decimal at most. Stock is used before anything is bought. Each line "
      "gives what's Needed, what comes From stock, and the Order that's left. The bags, the totals "
      "and the CSV count only what's left to buy."
    </p>
    <p>
      "A yarn that's on several lines has one stock, which goes to them from the top: pile, ground, "
      "weft and then border weft. Stock is saved and undone with the worksheet, and a new one has "
      "none. It stays when its yarn leaves the order, and only typing changes it, so correct it "
      "after a run."
    </p>
    <p class="muted">"The worksheet stays in this browser. Save makes a file to keep or send."</p>
    <footer><button class="primary" on.click={on.close()}>"Close"</button></footer>
  </dialog.Dialog>
}
