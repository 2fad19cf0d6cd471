// What each port has landed, and which ships it calls for.
import shading { random }
import ../chart/ports { Port }
import ./kinds { Kind }

pub type News = landed(Kind) | lost(Kind)

// `deepest` is the deepest kind of ship that shipowners believe can reach the port, and `news` is
// what last changed it. `order` is the kind of ship that has been sent for.
pub data Trade {
  deepest: Kind,
  tons: Int = 0,
  ships: Int = 0,
  news: News? = none,
  order: Kind? = none,
}

pub table first_trade(port: Port) -> Trade {
  :marram     => Trade { deepest: :freighter }
  :highwick   => Trade { deepest: :freighter }
  :kingsreach => Trade { deepest: :boxship }
  :eelfleet   => Trade { deepest: :coaster }
  :saltings   => Trade { deepest: :coaster }
}

// Now and then an owner chances a ship that's a size too deep, in the hope of a dredged channel.
pub fn Trade.next_caller(self, seed: Int) -> Kind {
  if @order is some(kind) { return kind }
  luck = random(seed)
  @deepest.deeper_by(
    if luck < 0.12 { 1 } else if luck < 0.6 { 0 } else if luck < 0.88 { -1 } else { -2 }
  )
}

pub fn Trade.land(edit self, kind: Kind) {
  @tons += kind.tons
  @ships += 1
  if Int(kind) > Int(@deepest) { (@deepest, @news) = (kind, News.landed(kind)) }
}

pub fn Trade.lose(edit self, kind: Kind) {
  shallower = kind.deeper_by(-1)
  if Int(shallower) < Int(@deepest) { (@deepest, @news) = (shallower, News.lost(kind)) }
}

test "a port's name rises with a deeper ship, and falls when one that should fit gives up" {
  var trade = Trade { deepest: :coaster }
  trade.lose(:freighter)
  expect trade.deepest == :coaster

  trade.land(:freighter)
  trade.land(:barge)
  expect trade == Trade { deepest: :freighter, tons: 1000, ships: 2, news: :landed(:freighter) }

  trade.lose(:freighter)
  expect trade.deepest == :coaster
}
