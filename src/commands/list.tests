import server/scenarios { run_command }
import ../main { five_gels, printed, with_gels }

test "list prints the gels" with scenarios {
  with_gels(five_gels, () => {
    expect run_command("list") == printed("""
      Gel       Shift  Passes
      Full CTB   -137     34%
      1/4 CTB     -35     69%
      1/8 CTO     +26     85%
      Full CTO   +159     55%
      ND            0     50%
      """)
  })
}
