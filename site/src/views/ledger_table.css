.badge { margin-inline: 0 }
