/* The search comes first on a phone, and beside the results elsewhere. */
@media (width >= 60rem) {
  search { order: 1 }
}
