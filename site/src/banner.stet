// The corners of the sky: where and when we are, and the buttons that aren't moves.
import icons { Icon }
import ./game
import ./help { Help }
import ./journal { Journal }
import ./rules/season { season_length }
import ./rules/winter { winter_length }
import ./welcome
import ./words

pub view Banner() {
  var is_help_open = false
  var is_journal_open = false

  <header>
    <div class="whereabouts">
      <h1>{game.season.site.title}</h1>
      if game.season.winter is none {
        <p>"Day {game.day} of {season_length}"</p>
        <p class="goal">{words.goal(game.season)}</p>
      } else {
        <p>"Day {game.day} of {winter_length}"</p>
        <p class="goal">"Winter total {game.season.winter_total().with_commas()}"</p>
      }
    </div>
    <div class="tools">
      <Tool label="How to play" on.click={@is_help_open = true}>
        <Icon name={icons.circle_question_mark}/>
      </Tool>
      <Tool label="Journal" on.click={@is_journal_open = true}><Icon name={icons.book_open}/></Tool>
      <Tool label="Start again" on.click={welcome.start_season(game.season.site)}>
        <Icon name={icons.refresh_cw}/>
      </Tool>
      <Tool label="Choose a field" on.click={game.enter(:welcome)}><Icon name={icons.map}/></Tool>
    </div>
  </header>
  if @is_journal_open { <Journal on.close={@is_journal_open = false}/> }
  if @is_help_open { <Help on.close={@is_help_open = false}/> }
}

view Tool(label: Str, children: view(), ...button) {
  <button class="ghost icon" aria-label={label} data-tip={label} ...>children()</button>
}
