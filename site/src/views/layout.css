.tools { flex-wrap: nowrap; }

/* On a tablet, the name would leave no room for the finder. */
@media (max-width: 60rem) {
  .brand span { display: none; }
}
