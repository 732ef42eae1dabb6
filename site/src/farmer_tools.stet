// What a farmer can do from a side's screen.
import icons { Icon }
import ../../src/summary { Summary }

pub view FarmerTools(side: Summary) {
  <div class="row">
    if side.stage is :approved | :locked {
      <a class="button primary" href="/sides/{side.id}/butcher">
        <Icon name={icons.file_check}/>"Butcher's sheet"
      </a>
    }
  </div>
}
