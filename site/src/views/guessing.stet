// The score by guessing, which an opened log's reader sets, and the tries that did worse.
import ../opened/numbers { read_score }
import ../rules/runs { Score }
import ../study
import ./units { in_percent, tries_text }

fn typed_score(typed: Str) -> Score? {
  read_score("{(typed.trim().strip_suffix("%") else typed).trim()}%")
}

pub view Guessing() {
  var typed = in_percent(study.guess)

  // On the way to "150" the field holds 1 and 15, so text that's no score goes back to this.
  var settled: Score = study.guess

  live is_valid = typed_score(@typed) is not none
  live under = study.contest.under_guess()

  task follow_guess {
    restart on study.guess

    if (typed_score(@typed) else @settled) != study.guess {
      (@typed, @settled) = (in_percent(study.guess), study.guess)
    }
  }

  <div class="guessing">
    <label>
      "Score by guessing"
      <span class="input">
        <input
          inputmode="decimal"
          aria-label="Score by guessing"
          aria-invalid={not @is_valid}
          value={edit @typed}
          on.input={study.set_guess(typed_score(@typed) else @settled)}
          on.change={@settled = study.guess}
        />
        "%"
      </span>
    </label>
    <div role="status">
      if not @is_valid {
        <p class="danger">"Enter a number from 0 to 100. It's still {in_percent(study.guess)}%."</p>
      }
      if @under > 0 {
        <p class="under-guess">
          "{tries_text(@under)} finished under the score by guessing, and "
          "{if @under == 1 { "counts" } else { "count" }} as {in_percent(study.guess)}%."
        </p>
      }
    </div>
  </div>
}
