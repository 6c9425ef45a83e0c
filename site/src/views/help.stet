// Says what the simulation assumes, and lists the shortcuts.
import icons { Icon }
import widgets/dialog
import widgets/shortcuts
import ../state/commands

pub view Help() {
  var is_open = false

  <button class="ghost help-button" aria-label="How it works" on.click={@is_open = true}>
    <Icon name={icons.info}/><span class="wide-only">"How it works"</span>
  </button>
  if @is_open {
    <dialog.Dialog class="help" aria-label="How it works" on.close={@is_open = false}>
      <header>
        <h2>"How it works"</h2>
        <button class="ghost icon" aria-label="Close" on.click={@is_open = false}>
          <Icon name={icons.x}/>
        </button>
      </header>
      <p>
        "The passengers are made up, and the timings are guesses. Trust the differences between plans more than the minutes themselves."
      </p>
      <Assumptions/>
      <h3>"Keys"</h3>
      <p>
        "In either cabin, the arrows move from seat to seat. In the upper one, Enter paints a seat, and Shift paints as you go. Escape abandons a drag."
      </p>
      <shortcuts.Sheet commands={commands.all}/>
    </dialog.Dialog>
  }
}

view Assumptions() {
  <dl class="assumptions">
    <dt>"At the gate"</dt>
    <dd>
      "Groups are called in order, and a pass takes 3 seconds to scan. A family of two to four sits together, and boards together with the earliest group that any of them holds."
    </dd>
    <dt>"Lining up"</dt>
    <dd>
      "Within a group, people board in the order that they reached the gate. With “Line up by row” on, each group lines up from the back instead: row 30 first, and row 1 last. Those who have the same row keep their order. A family stays together, so one that sits across two rows stands between those rows, with its rear row first. Lining up takes no time, and the bag rule takes the line in its new order."
    </dd>
    <dt>"Checking bags"</dt>
    <dd>
      "A plan can limit how many bags may board, from 0 to 120, and mark groups that check their bags. Parties are taken in the line's order, and a party is a family or one person. Its bags are all checked if the group that it boards with is marked, or if they'd take the number that have boarded past the limit. Otherwise they all board. Checked bags don't count toward the limit, so a later party with fewer bags may still keep them."
    </dd>
    <dt>"Tagging"</dt>
    <dd>
      "Someone whose bag is checked takes longer at the scan, by the time set for tagging a bag, which is 5 seconds at first. Then they board as someone with no bag. The wait behind them is at the gate, so it's charged to no seat."
    </dd>
    <dt>"In the aisle"</dt>
    <dd>
      "There's room for one person beside each row, and nobody overtakes. People take 1 to 2 seconds to walk a row."
    </dd>
    <dt>"Bags"</dt>
    <dd>
      "Each of the 20 bins holds 6 bags, and lifting one takes 5 to 18 seconds. Someone who sees that both of their bins are full stops a row short of them, if there's room there. Otherwise they hunt from their own row, at 2 seconds for each full bin, and after six bins the crew takes over. Handing a bag to the crew takes as long as lifting it, and counts as a lift. A bag has no bin when it boarded and all 20 bins were full."
    </dd>
    <dt>"Seats"</dt>
    <dd>
      "Sitting down takes 2 to 4 seconds, and 8 more for each neighbor who has to stand. Those neighbors need free space in the aisle to stand in."
    </dd>
    <dt>"Hold-ups"</dt>
    <dd>
      "A queue is charged to whoever has stopped at its head, and a shuffle to whoever is being let in. Waiting in the aisle and on the jet bridge counts. Waiting at the gate, or behind a slow walker, doesn't."
    </dd>
  </dl>
}
