// The corners of the sky: where and when we are, and the buttons that aren't moves.
import icons { Icon }
import ./game
import ./help { Help }
import ./journal { Journal }
import ./words

pub view Banner() {
  var is_help_open = false
  var is_journal_open = false

  <header>
    <div class="whereabouts">
      <h1>{game.season.site.title}</h1>
      <p>"Day {game.day} of {game.current.term.days}"</p>
      if game.season.winter() is some(winter) {
        <p class="goal">"Winter total {winter.total().with_commas()}"</p>
      } else {
        <p class="goal">{words.goal(game.season)}</p>
      }
    </div>
    <div class="tools">
      <Tool label="How to play" on.click={@is_help_open = true}>
        <Icon name={icons.circle_question_mark}/>
      </Tool>
      <Tool label="Journal" on.click={@is_journal_open = true}><Icon name={icons.book_open}/></Tool>
      <Tool label="Start again" on.click={game.start_season(game.season.site)}>
        <Icon name={icons.refresh_cw}/>
      </Tool>
      <Tool label="Choose a field" on.click={game.enter(:welcome)}><Icon name={icons.map}/></Tool>
    </div>
  </header>
  if @is_journal_open { <Journal on.close={@is_journal_open = false}/> }
  if @is_help_open { <Help on.close={@is_help_open = false}/> }
}

view Tool(label: Str, children: view(), ...button) {
  <button class="ghost icon" aria-label={label} data-tip={label} ...>children()</button>
}
