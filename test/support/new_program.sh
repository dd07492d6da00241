# Makes a new program in a temporary folder, goes there, and adds the package as a user would. A
# script reads this with `.`, from the package's folder. It then has that folder in $package, the
# temporary one in $folder, and what `stet add` printed in added.txt.
#
# A script that first sets cache=empty gets none of the proofs that this machine has kept, since a
# user doesn't have them either.

package=$PWD
folder=$(mktemp -d)
trap 'rm -rf "$folder"' EXIT
if [ "${cache:-}" = empty ]; then export STET_CACHE="$folder/cache"; fi

stet new "$folder/user" tool empty >/dev/null
cd "$folder/user"
stet add "$package" me/equated >added.txt 2>&1 || { cat added.txt; exit 1; }
