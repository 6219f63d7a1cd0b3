stet 56 sha384:658c0ceddce032c2ec93ad0d6c2df790ca35b82e3f3ce2910de0543e517042ed50e513aa28f6096ac7d51be6bb79e9c1

// All that this program may access. If its code needs more, stet check says what to add.
limits src/main.stet
  may listen on ($HOST or 127.0.0.1):($PORT or 8080)
  may connect to $SMTP
  may read $BACKUP_SENT
  // `including` lets an operator link a subfolder to another disk, which they name in MORE_DATA.
  may edit ($DATA or data) including $MORE_DATA
  // A mutation that called this would be left out of the proofs of `State.rules`.
  nobody may use saved_state.Tx.skip_proof
  // A pair's seats name their accounts by id and by address, so neither may go or change.
  nobody may use members.remove_account, members.delete_account
  nobody may use members.set_name, members.change_name
  // With one of these, a facilitator or an admin could sign in as someone, and read their marks.
  nobody may use members.set_password, password_reset.invite_by_hand, password_reset.send_codes
  // Another call could run their exports on made-up pairs, and so get at anyone's marks or ideas.
  only src/routes, src/secrecy, src/mutation_secrecy may use src/forms.stet, src/results.stet
  only src/routes, src/mutation_secrecy may use src/hand_ins.stet, src/leaving.stet

// The sites that the page may load from or send to. It checks each address against this as it runs (stet doc NEEDS, Pages).
limits site
  may connect to self

ui site/
shared share/  // Both the server and the page may import these files, so anyone can read them.
