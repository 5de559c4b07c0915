// A member's box as it will be packed, once swaps have closed.
import ../../src/boxes { MyBox }
import ./history { History }
import ./tiles { Crate, Tile, Tiles }

pub view FinalBox(box: MyBox) {
  if not box.shortages.is_empty() {
    <div class="alert warning shortages">
      <div>
        <b>"The harvest came up short, so your box has changed."</b>
        for i, shortage in box.shortages key i { <p>{shortage.describe()}</p> }
      </div>
    </div>
  }
  <Crate>
    <Tiles>
      for portion in box.contents key portion.item.name {
        change = portion.swapped
        <Tile item={portion.item} count={portion.count}>
          if change > 0 { <span class="badge success">"You took {change}"</span> }
          if change < 0 { <span class="badge">"You gave {-change}"</span> }
        </Tile>
      }
    </Tiles>
  </Crate>
  <History box={box}/>
}
