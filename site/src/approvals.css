.action-bar > .prices { flex-basis: 100%; max-width: none }
