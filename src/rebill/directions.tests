test higher_total {
  :measured(3), :measured(5) => :measured(5)
  :measured(5), :measured(3) => :measured(5)
  :measured(5), :missing     => :missing
  :missing, :measured(5)     => :missing
  :excused, :measured(0)     => :measured(0)
  :measured(5), :excused     => :measured(5)
  :excused, :missing         => :missing
  :missing, :excused         => :missing
  :excused, :excused         => :excused
}
