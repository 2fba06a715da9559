.hint { position: absolute; left: 1.5%; bottom: 2%; max-width: 28% }
p { margin: 0 }

@container (max-width: 28rem) {
  .hint p { padding-inline: 0.45rem; font-size: 0.8rem; line-height: 1.2 }
}
