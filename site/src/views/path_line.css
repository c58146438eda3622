/* An unseen control in a name can reach past an inline <bdi>, but not out of a block. */
bdi { display: inline-block }
