// The postcard that ends a voyage.
import browser
import icons { Icon }
import widgets/toasts
import ../game
import ../rules/parcels
import ../rules/seals { Seal }
import ../rules/voyage { Verdict }
import ../words
import ./log_strip { ParcelLine }

pub view Outcome(verdict: Verdict) {
  live town = game.plan.town_nearest(verdict.truth.square)
  live soundings = game.voyage.log.soundings.size

  <section
    class="postcard"
    class.lost={not verdict.is_delivered()}
    aria-label="Outcome"
    tabindex="-1"
    autofocus
  >
    <h2>
      if verdict.is_delivered() {
        "Delivered to {@town.name}"
      } else {
        "No post for {@town.name} today"
      }
    </h2>
    <p id="truth">{words.truth(verdict)}</p>
    <p id="score">
      "You took {@soundings.with_noun("sounding", "soundings")}, and par is {game.plan.par}. "
      {words.doubt(game.voyage.matches().size)}
    </p>
    <Round verdict={verdict}/>
    <ul class="seals">
      for seal in Seal.all { <SealStamp seal={seal}/> }
    </ul>
    <footer>
      <button on.click={await copy_link()}><Icon name={icons.link}/>"Copy link"</button>
      <button class="primary" on.click={game.embark(game.journal.next_after(game.ticket))}>
        "Next voyage"
      </button>
    </footer>
  </section>
}

// What really became of the parcels.
view Round(verdict: Verdict) {
  <div>
    <p id="round">{words.round(parcels.arrivals(game.plan.towns, game.voyage), game.plan.round)}</p>
    <ol class="parcels" aria-label="Where the parcels fell">
      for parcel in parcels.along(game.plan.towns, game.voyage.log, verdict.truth) key parcel.hour {
        <ParcelLine parcel={parcel} fate={words.true_fate(parcel.fate)}/>
      }
    </ol>
  </div>
}

fn copy_link() {
  if await Clipboard.write(window.location.href) {
    toasts.show("Copied. A friend who opens it gets this same voyage.")
  } else {
    toasts.show("This browser wouldn't copy it. The page's address is the link.", kind: :error)
  }
}

view SealStamp(seal: Seal) {
  live is_earned = seal.is_earned(game.voyage, game.plan, game.entry.has_seen_overlay)

  <li class.earned={@is_earned}>
    match seal {
      :delivered => <Icon name={icons.mail_check}/>
      :thrifty => <Icon name={icons.anchor}/>
      :by_eye => <Icon name={icons.eye}/>
      :full_round => <Icon name={icons.package_check}/>
    }
    <span>{seal.label}</span>
    if not @is_earned { <span class="sr-only">" (not earned)"</span> }
  </li>
}
