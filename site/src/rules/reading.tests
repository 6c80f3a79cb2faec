test worst_of {
  [:complete, :complete]              => :complete
  [:complete, :loading]               => :loading
  [:loading, :unavailable, :complete] => :unavailable
}
