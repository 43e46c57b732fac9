// The part of the page below the board, for those who want to know more.
import widgets/tabs
import ../game
import ./challenges { Challenges }
import ./history { History }
import ./pockets { Pockets }
import ./why { Why }

table Topic  | title: Str {
  why        | "Why it works"
  pockets    | "Exact spread"
  history    | "Your drops"
  challenges | "Your challenges"
}

pub view Notebook() {
  var topic = Topic.why

  <div class="notebook">
    <tabs.Tabs
      id="topics"
      aria-label="Details"
      items={Topic.all}
      selected={@topic}
      on.select={@topic = value}
    >
      view label(item) { {item.title} }
    </tabs.Tabs>
    <tabs.Panel id="topics" class="topic">
      match @topic {
        :why | :pockets if game.is_forecast_hidden => <p class="muted">
          "This is hidden until a drop on this set-up has landed, or the challenge is decided."
        </p>
        :why => <Why/>
        :pockets => <Pockets/>
        :history => <History/>
        :challenges => <Challenges/>
      }
    </tabs.Panel>
  </div>
}
