// The board, with what follows from it at its side.
import ../rules/day { Audience }
import ../rules/wording
import ../store
import ./balances { Balances }
import ./board { Board }
import ./tokens { AudienceIcon, PlayerToken }
import ./trouble { Trouble }

pub view TablesTab() {
  <div class="tables-tab">
    <div>
      <p id="board-help" class="hint">
        "Arrow keys move a session, and with Shift they change its length."
      </p>
      <Board/>
      <Legend/>
    </div>
    <aside>
      <Balances plan={store.plan} before={(store.previous else store.plan).ledger}/>
      <Trouble plan={store.plan}/>
    </aside>
  </div>
}

view Legend() {
  <ul class="tokens legend" aria-label="Key">
    <PlayerToken name="New to the game" is_new={true}/>
    <PlayerToken name="Has played it" is_new={false}/>
    <li><span class="hatched"></span>"Teaching time"</li>
    for audience in Audience.all {
      <li><AudienceIcon audience={audience}/>{wording.audience_label(audience)}</li>
    }
  </ul>
}
