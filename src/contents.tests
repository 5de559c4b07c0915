import test_tabs { css }
import server/scenarios { becomes_true }
import ./boxes
import ./main { play }
import ./testing/farm { farm_at_cutoff }
import ./testing/screens { tiles }
import ./testing/vegetables { chard, short }

test "a final box shows what's really in it, what was short and what came instead"
    with scenarios, test_tabs {
  play(() => {
    farm = farm_at_cutoff()
    tab = farm.bo.open_tab("/")
    _ = farm.record(short(9, "Kale", instead: chard))
    expect becomes_true(
      15s,
      () => tab.is_visible("1 × Kale was short, and 2 × Chard came instead."),
    )
    expect tiles(tab, ".crate") == ["Chard ×2", "Corn ×4", "Kale ×0", "Leek ×2"]
    expect tab.texts(css(".tile .badge")) == ["You gave 1", "You took 1"]

    _ = farm.record(short(1, "Chard"))
    tab.reload()
    expect tab.texts(css(".shortages p"))
      == ["1 × Kale was short, and 2 × Chard came instead.", "1 × Chard was short."]
    expect tiles(tab, ".crate") == ["Chard ×1", "Corn ×4", "Kale ×0", "Leek ×2"]
    expect farm.ann.open_tab("/").texts(css(".shortages p"))
      == ["3 × Kale were short, and 5 × Chard came instead."]
  })
}

test "a member is sent nothing new if their box is spared, or the shortfall is taken back"
    with scenarios {
  play(() => {
    farm = farm_at_cutoff()
    mine = Server.boxes.mine(farm.week)
    (bos, dis) = (farm.bo.send(mine), farm.di.send(mine))
    id = farm.record(short(3, "Kale", instead: chard)).id
    expect farm.di.send(mine) == dis and farm.bo.send(mine) != bos
    farm.take_back(id)
    expect farm.bo.send(mine) == bos
  })
}
