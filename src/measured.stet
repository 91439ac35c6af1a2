// A voltage as a meter sent it.
