// --keep, which limits both the suggestions and the advice that ends the report.
import server/scenarios { write_file }
import ./helpers { expect_report, opening, with_tool }
import ./tables { a_beats_all }

test "with --keep, and with --top but no tweaks" with scenarios {
  with_tool(() => {
    table = """
      Faction,Knights,Raiders,Mages,Swarm,Traders
      Knights,50,52,53,41,48
      Raiders,48,50,56,55,52
      Mages,47,44,50,49,55
      Swarm,59,45,51,50,51
      Traders,52,48,45,49,50
      """
    sections = """
      SUGGESTIONS

      The smallest changes that give a faction at least 5% and drive nobody out, in steps of 1 up to 6:

      Faction  Kind     Change                 Share
      Mages    buff     none                       -
      Mages    nerf     Raiders -3              6.5%  <--
      Mages    matchup  none                       -
      Traders  buff     none                       -
      Traders  nerf     Raiders -2             39.5%  <--
      Traders  matchup  Traders +2 vs Knights   8.3%  *  <--

      * Another equilibrium gives the faction less than 5%.

      TWEAKS

      Rank  Tweaks                              Worth playing  Points moved  Comes in        Drops out
         1  Raiders -2                                 5 (+2)             8  Mages, Traders  -
         2  Raiders -3                                 5 (+2)            12  Mages, Traders  -
         3  Raiders -2 + Traders +2 vs Knights         5 (+2)            10  Mages, Traders  -

      These are the first 3 of 6.  <--

      With Raiders -2, experts would play:
      8.9% Knights + 40.3% Raiders + 1.6% Mages + 9.7% Swarm + 39.5% Traders

      """
    expect_report(table, "--suggest --keep --step 1 --limit 6 --top 3", opening(table) + sections)
  })
}

test "with --keep, the report ends with the best that keeps everyone, even past --top"
    with scenarios {
  with_tool(() => {
    sections = """
      SUGGESTIONS

      The smallest changes that give a faction at least 5% and drive nobody out, in steps of 0.5 up to 10:

      Faction  Kind     Change     Share
      B        buff     B +3       50.0%  *
      B        nerf     none           -
      B        matchup  B +3 vs A  44.4%  *
      C        buff     C +3       50.0%  *
      C        nerf     A -3       50.0%  *
      C        matchup  C +3 vs A  50.0%  *
      D        buff     D +4       42.9%  *
      D        nerf     none           -
      D        matchup  D +4 vs A  27.3%  *

      * Another equilibrium gives the faction less than 5%.

      TWEAKS

      Rank  Tweaks            Worth playing  Points moved  Comes in  Drops out
         1  B +3 + B +3 vs A         3 (+2)            12  B, C, D   A  <--

      These are the first 1 of 28.

      With D +4 + D +4 vs A, experts would play:  <--
      36.4% A + 36.3% C + 27.3% D

      """
    expect_report(a_beats_all, "--suggest --keep --top 1", opening(a_beats_all) + sections)
  })
}

test "with --keep, the report says if every tweak that widens the set drives someone out"
    with scenarios {
  with_tool(() => {
    tweaks = """
      tweak,faction,opponent,change
      Rework B,B,*,+3
      Rework B,B,A,+3
      """
    write_file("tweaks.csv", tweaks)
    sections = """
      SUGGESTIONS

      The smallest changes that give a faction at least 5% and drive nobody out, in steps of 0.5 up to 1:

      Faction  Kind     Change  Share
      B        buff     none        -
      B        nerf     none        -
      B        matchup  none        -
      C        buff     none        -
      C        nerf     none        -
      C        matchup  none        -
      D        buff     none        -
      D        nerf     none        -
      D        matchup  none        -

      TWEAKS

      Rank  Tweaks    Worth playing  Points moved  Comes in  Drops out
         1  Rework B         3 (+2)            12  B, C, D   A  <--

      Every tweak or pair that widens the set drives a faction out.  <--

      """
    expect_report(
      a_beats_all,
      "tweaks.csv --suggest --keep --limit 1",
      opening(a_beats_all) + sections,
    )
  })
}
