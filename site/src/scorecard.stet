import ./saves

pub view Scorecard() {
  <dl class="scorecard">
    <div><dt>"Pours"</dt><dd>{saves.progress.pours}</dd></div>
    <div><dt>"Hints"</dt><dd>{saves.progress.hints}</dd></div>
    <Record title="Longest ever" best={saves.progress.longest_circle}/>
    <Record title="Strongest ever" best={saves.progress.strongest_ever()}/>
  </dl>
}

view Record(title: Str, best: Int) {
  <div>
    <dt>{title}</dt>
    <dd>
      if best == 0 { "–" } else { {best} }
    </dd>
  </div>
}
