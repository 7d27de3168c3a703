#!/bin/sh
set -e
# A link that leads where no save can go is refused for the true reason, and nothing is changed.

# Tries a link to each target, and a link to that link, with both --save and save.
expect_refusal() {
  reason=$1
  shift
  due=$(printf '%s\n' "Not saved in parade.sav: $reason" "parade: parade.sav: $reason" 'exit 2')
  for target in "$@"; do
    ln -s "$target" link
    for first_hop in "$target" link; do
      ln -s "$first_hop" parade.sav
      before=$(ls -AFR)
      said=$(
        echo save | "$PROGRAM" --town 1 | tail -n 1
        "$PROGRAM" --town 1 --save parade.sav < /dev/null 2>&1 > ../shown || echo "exit $?"
      )
      [ "$said" = "$due" ] || { echo "a link to $target got: $said"; exit 1; }
      [ ! -s ../shown ]
      [ "$(readlink parade.sav)" = "$first_hop" ]
      [ "$(ls -AFR)" = "$before" ]
      rm parade.sav
    done
    rm link
  done
}

mkdir town town/folder
cd town
touch file
expect_refusal 'no such file or folder' no/ no/. no/.. no/where no/where/ no/where/else \
  no/../where folder/no/where ../no/where "$PWD/no/where"
expect_refusal "it isn't a folder" file/ file/where
expect_refusal "it's a folder" folder folder/
