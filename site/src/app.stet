import ./rules/purse { Coin }
import ./views/booth { Booth }

view Page() {
  <main><Booth coins={Coin.all}/></main>
}
