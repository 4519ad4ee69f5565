import ./saves

pub view Scorecard() {
  live longest = saves.progress.longest_circle

  <dl class="scorecard">
    <div><dt>"Pours"</dt><dd>{saves.progress.pours}</dd></div>
    <div><dt>"Hints"</dt><dd>{saves.progress.hints}</dd></div>
    <div>
      <dt>"Longest ever"</dt>
      <dd>
        if @longest == 0 { "–" } else { {@longest} }
      </dd>
    </div>
  </dl>
}
