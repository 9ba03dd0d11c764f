// Where a planner says how fast the factory works.
import ../rules/schedule { Pace, SocksADay }
import ../state

pub view PaceForm(saved: Pace) {
  var pace = saved

  <section>
    <header class="section-heading">
      <h2>"Socks a day"</h2>
      <p>"These say how long a lot takes at each stage, and so whether it can catch a bath."</p>
    </header>
    <form class="panel" on.submit={state.make(:set_pace(@pace), "Saved the factory's pace.")}>
      <PaceField label="Knitting" socks={edit @pace.knitting}/>
      <PaceField label="Toe closing" socks={edit @pace.toe_closing}/>
      <PaceField label="Boarding" socks={edit @pace.boarding}/>
      <PaceField label="Pairing" socks={edit @pace.pairing}/>
      <button class="primary" disabled={@pace == saved}>"Save pace"</button>
      <small>
        "A stage takes whole days, from Monday to Friday, and a bath takes one. "
        "Lots aren't expected to queue for machines."
      </small>
    </form>
  </section>
}

view PaceField(label: Str, edit socks: SocksADay) {
  <label>{label}<input inputmode="numeric" required value={edit @socks}/></label>
}
