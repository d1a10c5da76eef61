// The names that marks and routes get in the combined file.
import server/scenarios { CommandResult, run_command }
import ../main { with_tool, write_hex }

test "Polish and Sámi names reach the old plotter whole" with scenarios {
  expected = """
    Merged 3 marks into 3 places. The farthest move is 0.7 m.
    Wrote 3 marks and 0 routes for the old plotter, which holds 500 and 20.

    Marks kept:
      vito.wpt  Pawła    -> PAWLA    moved 0.4 m
      vito.wpt  Čuâǥǥas  -> CUAGGAS  moved 0.7 m
      vito.wpt  Skjæ\u{308}r    -> SKJÆR    moved 0.2 m

    """
  with_tool(() => {
    write_hex("vito.wpt", [
      "46504c54020300000012007f16712800000c08020006506177c58261130000007c28604101080300",
      "0bc48c75c3a2c7a5c7a5617314007f7f75287f4e0408030008536b6ac3a6cc88725e764e6d",
    ])
    expect run_command("combine vito.wpt -p old -t 25 -o shared.wpt --details")
      == CommandResult { stdout: expected }
  })
}

test "a decimal number in a name stays or goes whole" with scenarios {
  expected = """
    Merged 6 marks into 6 places. The farthest move is 0.7 m.
    Wrote 6 marks and 1 route for the old plotter, which holds 500 and 20.

    Marks kept:
      vito.wpt  Heft 2023 12,5 m   -> 2023     moved 0.1 m
      vito.wpt  Heft 2023 12 m     -> 2023 12  moved 0.1 m
      vito.wpt  Heft 1987 0,75 nm  -> 1987     moved 0.7 m
      vito.wpt  Heft 12345 3/4     -> 12345    moved 0.4 m
      vito.wpt  Heft 12,5 m        -> 12.5 M   moved 0.6 m
      vito.wpt  Heft 12.03.2024    -> 12.03    moved 0.4 m

    Routes kept:
      vito.wpt  Trekk 2024 10.5 nm  -> 2024

    """
  with_tool(() => {
    write_hex("vito.wpt", [
      "46504c54020600010001007f7f6c2800000c080200104865667420323032332031322c35206d0200",
      "60096e2800000c0802000e486566742032303233203132206d03007f7f6f2800000c080200114865",
      "6674203139383720302c3735206e6d04007f16712800000c0802000e486566742031323334352033",
      "2f3405007f7f722800000c0802000b486566742031322c35206d06000024742800000c0802000f48",
      "6566742031322e30332e32303234125472656b6b20323032342031302e35206e6d02010002004f1e",
      "7d7b",
    ])
    expect run_command("combine vito.wpt -p old -t 25 -o shared.wpt --details")
      == CommandResult { stdout: expected }
  })
}

test "a clash of names doesn't cut a number" with scenarios {
  expected = """
    Merged 8 marks into 8 places. The farthest move is 0.7 m.
    Wrote 8 marks and 0 routes for the old plotter, which holds 500 and 20.

    Marks kept:
      vito.wpt  Heft 1234567  -> 1234567   moved 0.1 m
      vito.wpt  Heft 1234567  -> HEFT#2    moved 0.1 m
      vito.wpt  Heft 68,1502  -> 68.1502   moved 0.7 m
      vito.wpt  Heft 68,1502  -> HEFT#3    moved 0.4 m
      vito.wpt  257012340     -> 25701234  moved 0.6 m
      vito.wpt  257012340     -> HEFT#4    moved 0.4 m
      vito.wpt  Bøyen 12      -> BØYEN 12  moved 0.2 m
      vito.wpt  Bøyen 12      -> BØY 12#2  moved 0.1 m

    """
  with_tool(() => {
    write_hex("vito.wpt", [
      "46504c54020800000005007f7f6c2800000c0802000c486566742031323334353637060060096e28",
      "00000c0802000c48656674203132333435363707007f7f6f2800000c0802000c486566742036382c",
      "3135303208007f16712800000c0802000c486566742036382c3135303209007f7f722800000c0802",
      "00093235373031323334300b000024742800000c080200093235373031323334300c007f7f752800",
      "000c0802000942c3b879656e2031320e002031772800000c0802000942c3b879656e203132362944",
      "6f",
    ])
    expect run_command("combine vito.wpt -p old -t 25 -o shared.wpt --details")
      == CommandResult { stdout: expected }
  })
}

test "an apostrophe doesn't join two numbers on the old plotter" with scenarios {
  expected = """
    Merged 4 marks into 4 places. The farthest move is 0.7 m.
    Wrote 4 marks and 1 route for the old plotter, which holds 500 and 20.

    Marks kept:
      vito.wpt  Heft 12'5     -> 12 5      moved 0.1 m
      vito.wpt  Heft 125      -> HEFT 125  moved 0.1 m
      vito.wpt  Heft 68°09’5  -> 68 09 5   moved 0.7 m
      vito.wpt  Per's         -> PERS      moved 0.4 m

    Routes kept:
      vito.wpt  Led 3'5  -> LED 3 5

    """
  with_tool(() => {
    write_hex("vito.wpt", [
      "46504c54020400010011007f7f6c2800000c08020009486566742031322735120060096e2800000c",
      "08020008486566742031323513007f7f6f2800000c0802000f48656674203638c2b03039e2809935",
      "14007f16712800000c080200055065722773074c65642033273502110012006a3f2253",
    ])
    expect run_command("combine vito.wpt -p old -t 25 -o shared.wpt --details")
      == CommandResult { stdout: expected }
  })
}

test "the new plotter keeps a name that fits, and a whole decimal number or none of it"
    with scenarios {
  expected = """
    Merged 4 marks into 4 places. The farthest move is 0.0 m.
    Wrote 4 marks and 0 routes for the new plotter, which holds 20,000 and 500.

    Marks kept:
      vito.wpt  1111 2222 3333 4444 5555 66 12,5  -> 1111 2222 3333 4444 5555 66 12,5  moved 0.0 m
      vito.wpt  1111 2222 3333 4444 5555 66 12,5  -> 1111 2222 3333 4444 5555 66#2     moved 0.0 m
      vito.wpt  Heft 12'5                         -> Heft 12'5                         moved 0.0 m
      vito.wpt  Ikkje ankre søraust               -> Ikkje ankre søraust               moved 0.0 m

    """
  with_tool(() => {
    write_hex("vito.wpt", [
      "46504c54020400000012007f7f6c2800000c08020020313131312032323232203333333320343434",
      "3420353535352036362031322c35130060096e2800000c0802002031313131203232323220333333",
      "33203434343420353535352036362031322c3514007f7f6f2800000c080200094865667420313227",
      "3515007f16712800000c08020014496b6b6a6520616e6b72652073c3b87261757374056a386d",
    ])
    expect run_command("combine vito.wpt -p new -t 25 -o shared.wpt --details")
      == CommandResult { stdout: expected }
  })
}

test "a name that says \"ikke\" still says it" with scenarios {
  expected = """
    Merged 7 marks into 7 places. The farthest move is 0.7 m.
    Wrote 7 marks and 1 route for the old plotter, which holds 500 and 20.

    Marks kept:
      vito.wpt  Ikke ankre nord      -> IKKE N    moved 0.1 m
      vito.wpt  Ikke ankre           -> IKKE ANK  moved 0.1 m
      vito.wpt  Ikke ankre           -> IKKE#2    moved 0.7 m
      vito.wpt  Ikkje trål her       -> IKKE HER  moved 0.4 m
      vito.wpt  Heft 12 ikke funnet  -> 12 IKKE   moved 0.6 m
      vito.wpt  Ikke garn 2024       -> IKKE GAR  moved 0.4 m
      vito.wpt  Rikkeholmen nord     -> RIKKEH N  moved 0.2 m

    Routes kept:
      vito.wpt  Ikke ved fjære  -> IKKE FJÆ

    """
  with_tool(() => {
    write_hex("vito.wpt", [
      "46504c54020700010013007f7f6c2800000c0802000f496b6b6520616e6b7265206e6f7264140060",
      "096e2800000c0802000a496b6b6520616e6b726515007f7f6f2800000c0802000a496b6b6520616e",
      "6b726516007f16712800000c0802000f496b6b6a65207472c3a56c2068657217007f7f722800000c",
      "080200134865667420313220696b6b652066756e6e657418000024742800000c0802000e496b6b65",
      "206761726e203230323419007f7f752800000c0802001052696b6b65686f6c6d656e206e6f72640f",
      "496b6b652076656420666ac3a67265021300140021387b5e",
    ])
    expect run_command("combine vito.wpt -p old -t 25 -o shared.wpt --details")
      == CommandResult { stdout: expected }
  })
}

test "a bearing in a name still points the same way" with scenarios {
  expected = """
    Merged 9 marks into 9 places. The farthest move is 0.8 m.
    Wrote 9 marks and 0 routes for the old plotter, which holds 500 and 20.

    Marks kept:
      vito.wpt  Heft søraust av Røst        -> SØ RØST   moved 0.1 m
      vito.wpt  Heft nord-øst av Røst       -> NØ RØST   moved 0.1 m
      vito.wpt  Heft sydvest av Røst        -> SV RØST   moved 0.7 m
      vito.wpt  Heft aust av Røst           -> Ø RØST    moved 0.4 m
      vito.wpt  Heft vestnordvest av Værøy  -> VNV VÆRØ  moved 0.6 m
      vito.wpt  Heft ØNØ av Skrova 2        -> ØNØ 2     moved 0.4 m
      vito.wpt  Sørvestre Flua              -> SV FLUA   moved 0.2 m
      vito.wpt  Nord-øst                    -> NORD-ØST  moved 0.1 m
      vito.wpt  Heft nordvest Skrova        -> NV SKROV  moved 0.8 m

    """
  with_tool(() => {
    write_hex("vito.wpt", [
      "46504c54020900000015007f7f6c2800000c08020016486566742073c3b872617573742061762052",
      "c3b87374160060096e2800000c0802001748656674206e6f72642dc3b873742061762052c3b87374",
      "17007f7f6f2800000c080200154865667420737964766573742061762052c3b8737418007f167128",
      "00000c080200124865667420617573742061762052c3b8737419007f7f722800000c0802001c4865",
      "667420766573746e6f7264766573742061762056c3a672c3b8791a000024742800000c0802001648",
      "65667420c3984ec39820617620536b726f766120321b007f7f752800000c0802000f53c3b8727665",
      "7374726520466c75611c002031772800000c080200094e6f72642dc3b873741d007f7f782800000c",
      "0802001448656674206e6f72647665737420536b726f76616d025e06",
    ])
    expect run_command("combine vito.wpt -p old -t 25 -o shared.wpt --details")
      == CommandResult { stdout: expected }
  })
}
