from,to,seconds
depot,mill,300
depot,park,600
depot,quay,900
mill,park,300
mill,quay,600
park,quay,300
quay,depot,1000
