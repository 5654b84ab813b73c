// The card that appears for an elk that the viewer points at.
import ../field_notes { FieldNotes }

pub view ElkCard(notes: FieldNotes) {
  <aside class="elk-card dye-{notes.dye.name}">
    <strong>{notes.title}</strong>
    <em>{notes.doing}</em>
    <Gauge label="Intake" percent={notes.intake}/>
    <Gauge label="Recent average" percent={notes.average}/>
    <small>{notes.fat}</small>
    <small>{notes.memory}</small>
  </aside>
}

view Gauge(label: Str, percent: Int) {
  <div class="gauge" role="meter" aria-label={label} aria-valuenow={percent}>
    <span>{label}</span>
    <div><div style.width="{percent}%"></div></div>
  </div>
}
