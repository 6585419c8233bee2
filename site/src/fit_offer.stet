// Offers the story limit that would fit everyone in.
import calls { Edit }
import ../../share/fit { Offer }
import ../../share/pitch { Limit }
import ../../share/story { OwnStory }
import ../../src/ladders { LimitSetting }
import ./days

pub view FitOffer(own: OwnStory, offer: Offer) {
  fn accept(limit: Limit) {
    change = Edit.of(LimitSetting { days: own.ladder.story_limit }, LimitSetting { days: limit })
    _ = await Server.ladders.set_story_limit(own.id, change)
  }

  <div class="fit-offer">
    match offer {
      :limit(limit) => {
        <p>"A story limit of {days.count(limit)} would leave time for every answer."</p>
        <button class="small" on.click={await accept(limit)}>"Fit everyone in"</button>
      }
      :none_fits => <p>"No story limit fits everyone in, not even one day."</p>
    }
  </div>
}
