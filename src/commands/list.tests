import server/scenarios { run_command }
import ../main { five_gels, printed, with_gels }

test "list prints the gels" with scenarios {
  with_gels(five_gels, () => {
    expect run_command("list") == printed("""
      Gel       Shift  Passes
      Full CTB   -137     34%
      1/4 CTB     -35     69%
      1/8 CTO     +26     85%
      Full CTO   +159     55%
      ND            0     50%
      """)
  })
}

test "list leaves out other columns and empty rows, and doesn't read the stock" with scenarios {
  list = """
    Maker,Transmission,Name,Shift,stock
    Lee,0.34,Full CTB,-137,plenty
    ,,,,
    Rosco,0.855,"Straw, pale",26,2
    ,1,Clear,0,
    """

  with_gels(list, () => {
    expect run_command("list") == printed("""
      Gel          Shift  Passes
      Full CTB      -137     34%
      Straw, pale    +26   85.5%
      Clear            0    100%
      """)
  })
}
